import ./housing { Promotion }
import ./samples { two_bands }

fn choice(name: Str, chances: List<Chance>) -> Choice {
  Choice { list: HousingList { ..two_bands(urgent: 3, position: 12), name }, curve: Curve(chances) }
}

fn words_for(chances: List<Chance>, confidence: Confidence) -> List<Text> {
  Report { choices: [choice("Town", chances)], confidence }.wait_in_words(Curve(chances))
}

test "no date is given when the confidence isn't reached" {
  expect words_for([10, 50, 89.9], 90) == [
    "No date can be given with 90% confidence.",
    "The chance of an offer within 3 months is 89.9%.",
  ]

  expect words_for([0], 90)[1] == "The chance of an offer within 1 month is under 0.1%."
}

test "the advice is no surer than the chance" {
  expect words_for([20, 50, 100], 20) == [
    "With luck the wait is 1 month, but it's likely to be longer.",
    "The chance of an offer by the end of month 1 is 20%.",
  ]

  expect words_for([20, 50, 100], 50)[0]
    == "Plan for a wait of 1 to 2 months, though it could be longer."
  expect words_for([20, 50, 100], 90)[0] == "Plan for a wait of 1 to 3 months."
}

test "the household's standing includes its promotions" {
  promotion = Promotion { after_months: 6, to: 0, passes: :lower_bands }
  expect standing(HousingList { ..two_bands(urgent: 3, position: 12), promotions: [promotion] })
    == [
      "Position 12 in band B, with 14 people ahead.",
      "Moves up to band A after 6 months, to the back of that band.",
    ]
}
