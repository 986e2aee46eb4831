import tasks
import test_tabs { css }
import server/scenarios
import ./helpers/accounts { added, signed_in }
import ./helpers/mine { mine_after_february, new_mine }
import ./helpers/steps { results_for }
import ./main { play }

with scenarios

test "only an area on the list can be visited, and the refusal doesn't say why it isn't" {
  play(() => {
    mine = new_mine()
    id = mine.answering()
    mine.crew_answers(id, mine.north, ["yyy", "yyy"])
    mine.crew_answers(id, mine.south, ["nn", "nn", "nn"])
    if each(false, true) { mine.close(id) }
    for area_id in [copy mine.north, copy mine.south] {
      for call in [Server.visits.take_on(id, area_id), Server.visits.record(id, area_id, "Hot.")] {
        expect mine.joseph.send(call) fails e
          and e.message == "That area isn't on this survey's list of places to visit."
      }
    }
  })
}

test "of three engineers who take on a visit at once, one gets it" {
  play(() => {
    mine = new_mine()
    id = mine.closed()
    engineers = [mine.joseph, mine.natasha, signed_in("Peter")]
    simulate(only: [], () => {
      sent = tasks.map_index(3, i => engineers[i].post_call(Server.visits.take_on(id, mine.south)))
      expect sent.count(reply => reply.status() == 200) == 1
    })
  })
}

test "a visit is released by its engineer or an officer, and not from a screen that's behind" {
  play(() => {
    mine = new_mine()
    id = mine.closed()
    mine.joseph.send(Server.visits.take_on(id, mine.south))
    visitor_id = results_for(mine.natasha, id).places[0].visit.visitor?.id else never
    releasing = Server.visits.release(id, mine.south, visitor_id)
    expect mine.natasha.send(releasing) fails e and e.kind is :forbidden
    mine.grace.send(releasing)

    mine.natasha.send(Server.visits.take_on(id, mine.south))
    mine.joseph.send(Server.visits.release(id, mine.south, visitor_id))
    mine.joseph.send(Server.visits.record(id, mine.south, "I was passing."))
    expect results_for(mine.natasha, id).places[0].visit.visitor?.name == "Natasha"
  })
}

// That's a visit every month for a year to each of 40 places.
test "an engineer writes up to 500 notes for a survey, and uses up nobody else's" {
  set_time_limit(2m)
  play(() => {
    mine = new_mine()
    id = mine.closed()
    for number in 1..=500 {
      area_id = if number % 2 == 0 { mine.north } else { mine.south }
      mine.joseph.send(Server.visits.record(id, area_id, "Visit {number}"))
    }

    expect mine.joseph.send(Server.visits.record(id, mine.north, "One more")) fails e
      and e.message
        == "You've written 500 notes for this survey, which is the most that one engineer can."
    mine.natasha.send(Server.visits.record(id, mine.north, "My first"))
    expect results_for(mine.joseph, id).places.map(it => it.visit.notes.size) == [250, 251]
  })
}

test "an engineer takes on a visit and records it, and a miner reads that" with test_tabs {
  play(() => {
    mine = new_mine()
    id = mine.closed()
    tab = mine.joseph.open_tab("/surveys/{id}")
    tab.click("I'll go to North")
    expect tab.texts(css(".place .badge")) == ["Not visited yet", "Joseph is going"]
    tab.click("Record a visit to North")
    tab.type(css("textarea"), "The cooler was off.")
    tab.click("Save note")
    expect tab.texts(css(".place .badge")) == ["Not visited yet", "Visited"]

    phone = added("mo", area_id: mine.north).0.open_tab("/surveys/{id}")
    expect phone.texts(css(".note > *")) == ["The cooler was off.", "Joseph · Mar 1, 2027"]
    phone.click("Places to visit")
    expect phone.count(css(".place")) == 2 and phone.count(css(".place button")) == 0
  })
}

test "an officer is offered Release the visit, and another engineer isn't" with test_tabs {
  play(() => {
    mine = mine_after_february()
    (address, release) = ("/surveys/{mine.february}", "Release the visit to North")
    mine.natasha.open_tab(address).click("I'll go to North")
    josephs = mine.joseph.open_tab(address)
    expect josephs.is_visible("Natasha is going") and not josephs.is_visible(release)

    tab = mine.grace.open_tab(address)
    expect tab.texts(css(".place .badge")) == ["Natasha is going"]
    tab.click(release)
    expect tab.texts(css(".place .badge")) == ["Not visited yet"]
  })
}
