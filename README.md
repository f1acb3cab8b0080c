# redice

Finds new face numbers for dice that roll exactly the same totals.
