test "a repeat of a repeat keeps few remainders, however many ways there are to count it" {
  runs = Rule.one('p').one_or_more()
  var progress = Progress<Char>.start(runs.repeat(1, 1000))
  for _ in 0..2000 {
    progress = progress.after('p')
    expect progress.remainders.size == 1
  }
}

test "a rule covers one whose counts are tighter, and no other" {
  a = Rule.one('a')
  expect a.repeat(1, 5).covers(each(a.repeat(1, 5), a.repeat(2, 5), a.repeat(1, 4)))
  expect not a.repeat(1, 5)
    .covers(each(a.repeat(0, 5), a.repeat(1, 6), a.one_or_more(), Rule.one('b').repeat(1, 5)))
}
