# rankdiff
A Stet package that says how two rankings differ.
