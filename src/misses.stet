// The warnings that a conversion's `back` can't be used at a site.
import ./values { Value }

pub data Miss { title: Text, cause: Cause }

pub type Cause =
  | not_given_back(old_value: Value)  // It was tried on the site's rows, as the site migrated.
  | input_replaced                    // A later load replaced values that it reads.

pub Miss is Shown {
  fn text(self) -> Text {
    reason: Text = match @cause {
      :not_given_back(old_value) => "`back` doesn't give {old_value.literal()} back"
      :input_replaced => "this load replaced values that `back` reads"
    }

    "{@title} discarded the old values, since {reason}"
  }
}
