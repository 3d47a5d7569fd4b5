# Pottery Clay Biplot

Plots pottery by its chemistry, and matches loose fragments to known workshops.
