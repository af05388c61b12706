test "glass that tears from a burst bubble doesn't cut short the news of the burst" {
  var news = News()
  news.add_mishap(:burst)
  news.age(1)
  news.add_mishap(:tear)
  news.age(2.5)
  expect news.mishap_words() == "The bubble burst."
  news.age(1)
  expect news.mishap_words() == "The glass tore away."
  news.age(0.5)
  expect news.mishap_words() is none
}
