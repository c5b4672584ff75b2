// From Paper Clip to House: a barter race, played a line at a time.

fn main() { Console.print("FROM PAPER CLIP TO HOUSE") }
