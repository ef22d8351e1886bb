test "the white paper fills the page, wherever its corner is" {
  plain = document(200, 150, "")
  expect plain.contains(`width="2mm" height="1.5mm" viewBox="0 0 200 150"`)
  expect plain.contains(`<rect width="200" height="150" fill="white"/>`)

  shifted = document(200, 150, "", Point { x: -5, y: -7 })
  expect shifted.contains(`viewBox="-5 -7 200 150"`)
  expect shifted.contains(`<rect x="-5" y="-7" width="200" height="150" fill="white"/>`)
}
