# allocbudget

Counts the places where a Go package's hot paths may allocate, and compares each count with a budget.
