# Room by Room Heat Sheet

Finds the lowest water temperature that keeps every room of a house warm.
