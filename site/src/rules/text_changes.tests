test "typing or deleting one letter overwrites nothing, but replacing two does" {
  expect not overwrites("on  é", each("on  éé", "on   é", "on é", "on  ", "on  x", "xon  é"))
  expect overwrites("on  é", each("", "x", "oné", "on x", "  é"))
}
