# pickup

Prints a sheet for each classroom that shows who may take each child home on a given day.
