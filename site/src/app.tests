// A test's clock starts on March 1, 2027, so the page's example is Ada from rules/samples.tests.
import test_tabs { css, open_tab }

with test_tabs

test "the first screen shows the example's plan" {
  tab = open_tab("/")
  expect tab.texts(css(".overview hgroup > *")) == [
    "24 weeks, 2 days off",
    "Your leave starts on Mon, May 24, 2027, and you're back on Wed, Nov 10, 2027.",
  ]
  expect tab.texts(css(".figures > div"))[..2]
    == ["Pay while away $20,700", "Pay you give up $15,900"]
  expect tab.texts(css(".stage :is(.when, .kind-tags, .pay)"))
      .chunks(3)
      .map(parts => parts.join(" | "))
    == [
      "May 24 – Jun 4 2 weeks | Prenatal leave | 100% pay $300 a day",
      "Jun 7 – Jun 11 1 week | Recovery leave Family leave | Unpaid",
      "Jun 14 – Jul 16 5 weeks | Recovery leave Disability pay Family leave | 60% pay $180 a day",
      "Jul 19 – Sep 10 8 weeks | Bonding leave Family leave | 80% pay $240 a day",
      "Sep 13 – Oct 22 6 weeks | Family leave | Unpaid",
      "Oct 25 – Nov 9 2 weeks, 2 days | Vacation | 100% pay $300 a day",
    ]
}
