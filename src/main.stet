import ./trip { Trip }

fn main() -> u8 {
  var journey = Trip.new(0)
  for frame in journey.set_off() { Console.print(frame.text(:colored)) }
  0
}
