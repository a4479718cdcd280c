# Writes an orchard of a million spots to the file "plan", and the lines of its table to "expected".
#
# One spot in 11 is empty, and one in 97 of the rest has a tree that's out of place. The outermost
# spots are all planted, so every line of the table is known in advance.
BEGIN {
  for (row = 1; row <= 1000; row++) for (position = 1; position <= 1000; position++) {
    x = 400 * position - 70 * row; y = 30 * position + 600 * row; n++
    inner = row > 1 && row < 1000 && position > 1 && position < 1000
    if (inner && (n % 11 == 0 || n % 97 == 0)) {
      print "vacant", row, position, x, y > "expected"
      if (n % 11 == 0) continue
      x += 1 + n % 37; y -= n % 41
      print "stray - -", x, y > "expected"
    } else {
      print "planted", row, position, x, y > "expected"
    }
    print x, y > "plan"
  }
}
