# strata

Runs one report on many sites, whose databases stopped at different points in one migration history.
