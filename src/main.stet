fn main() { Console.print("THE WRONG HEAD") }
