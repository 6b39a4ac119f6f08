# filterorder
A Stet package that reorders a chain of tests as their costs and rejection rates change.
