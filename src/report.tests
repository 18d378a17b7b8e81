import ./housing { Promotion }
import ./samples { two_bands }

fn choice(name: Str, chances: List<Chance>) -> Choice {
  Choice { list: HousingList { ..two_bands(urgent: 3, position: 12), name }, curve: Curve(chances) }
}

fn words_for(chances: List<Chance>, confidence: Confidence) -> List<Text> {
  Report { choices: [choice("Town", chances)], confidence }.wait_in_words(Curve(chances))
}

test "no date is given when the confidence isn't reached" {
  expect words_for([10, 50, 89.9], 90) == [
    "No date can be given with 90% confidence.",
    "The chance of an offer within 3 months is 89.9%.",
  ]

  expect words_for([0], 90)[1] == "The chance of an offer within 1 month is under 0.1%."
}

test "the advice is no surer than the chance" {
  expect words_for([20, 50, 100], 20) == [
    "With luck the wait is 1 month, but it's likely to be longer.",
    "The chance of an offer by the end of month 1 is 20%.",
  ]

  expect words_for([20, 50, 100], 50)[0]
    == "Plan for a wait of 1 to 2 months, though it could be longer."
  expect words_for([20, 50, 100], 90)[0] == "Plan for a wait of 1 to 3 months."
}

test "the household's standing includes its promotions" {
  promotion = Promotion { after_months: 6, to: 0, passes: :lower_bands }
  expect standing(HousingList { ..two_bands(urgent: 3, position: 12), promotions: [promotion] })
    == [
      "Position 12 in band B, with 14 people ahead.",
      "Moves up to band A after 6 months, to the back of that band.",
    ]
}

test "several lists are compared, with no date for one that falls short" {
  choices: List<Choice> = [choice("Town", [30, 40, 50]), choice("Riverside", [0, 60, 95.5])]
  comparison = """
    The lists compared

    List       Ahead today  Wait at 90%    Offer within 3 months
    Town                14  no date                        50.0%
    Riverside           14  2 to 3 months                  95.5%

    Quickest to reach 90% confidence: Riverside.
    In some months the chance is better on Town, as the first table shows.
    """

  expect Report { choices, confidence: 90 }.text().contains(comparison)
}

fn verdict_for(town: List<Chance>, hill: List<Chance>) -> Text {
  Report { choices: [choice("Town", town), choice("Hill", hill)], confidence: 90 }.verdict()
}

test "the verdict on a tie, and when no list has a date" {
  expect verdict_for([5, 90], [9, 92]) == "Quickest to reach 90% confidence: Town and Hill.\n"
  expect verdict_for([5, 20], [9, 30])
    == "No list reaches 90% confidence within 2 months.\nBest chance in that time: Hill.\n"
  expect verdict_for([0, 0], [0, 0])
    == "On every list, the chance of an offer within 2 months is under 0.1%.\n"
}
