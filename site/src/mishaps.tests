test "glass that tears from a burst bubble doesn't cut short the news of the burst" {
  var news = News()
  news.add(:burst)
  news.age(1)
  news.add(:tear)
  news.age(2.5)
  expect news.words() == "The bubble burst."
  news.age(1)
  expect news.words() == "The glass tore away."
  news.age(0.5)
  expect news.words() is none
}
