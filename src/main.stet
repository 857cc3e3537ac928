import ./polynomial

fn main() { Console.print(polynomial.zero().text()) }
