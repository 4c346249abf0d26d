import ./clay { Clay }

fn main() -> u8 {
  Console.print(Clay.new().sketch())
  0
}
