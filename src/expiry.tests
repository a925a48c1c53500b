import ./samples { day, news, release, teaser_news }

test "the days left are those after the logged one that have a valid trailer" {
  logged = [1, 7, 8, 9, 10, 11, 12].map(in_march => day(in_march))
  expect logged.map(last => days_left(news(), last, release())) == [4, 4, 3, 2, 1, 0, 0]
  expect logged.map(last => days_left(teaser_news(), last, release())) == [2, 2, 1, 0, 0, 0, 0]
}
