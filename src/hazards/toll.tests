test "what was mostly upstairs is 'more', even if so much comes off that it would be 'some'" {
  var clay = Clay.new()
  chimney = pick(clay, spot => clay.at(spot)?.part == :chimney)
  for y, spot in chimney[..3] { clay.swap(spot, Spot { x: 16, y }) }

  var scene = Scene.new(clay)
  for spot in chimney[3..] { scene.shed(spot) }
  scene.shove([Spot { x: 16, y: 0 }], spot => spot.moved(0, upstairs))
  expect report(scene, "chimney") == "More of the chimney is now upstairs."
}
