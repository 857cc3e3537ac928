import ./formula

fn main() { Console.print(formula.zero().text()) }
