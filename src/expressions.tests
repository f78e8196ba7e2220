test "an expression is evaluated on a row, and written as SQL" {
  doubled = Expr.binary(:arithmetic(:multiply), :column(0), :constant(:int(2)))
  is_large = Expr.binary(:compare(:greater), doubled, :constant(:int(5)))
  label = Expr.choice(is_large, :column(1), :constant(:text("small")))

  expect label.evaluate([:int(3), :text("bolt")]) == :text("bolt")
  expect label.evaluate([:int(2), :text("bolt")]) == :text("small")
  expect label.evaluate([:null, :text("bolt")]) == :text("small")
  expect label.sql(["count", "item"]) == "case when (count * 2) > 5 then item else 'small' end"
}
