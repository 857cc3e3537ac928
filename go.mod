module allocbudget

go 1.24
