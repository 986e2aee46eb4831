import test_tabs { css }
import server/scenarios { TestClient }
import ./helpers/accounts { added }
import ./helpers/mine { new_mine }
import ./helpers/steps { predict }
import ./main { play }

fn prompts(person: TestClient) -> List<Text> { person.open_tab("/").texts(css(".prompt")) }

test "the list tells each person what there is for them to do, newest first"
    with scenarios, test_tabs {
  play(() => {
    mine = new_mine()
    (answering, predicting, _) = (mine.answering(), mine.predicting(), mine.draft())
    (mo, _) = added("mo", area_id: mine.south)
    predict(mine.joseph, predicting, mine.south, [10, 20])
    expect prompts(mine.grace) == ["Keep writing", "See progress", "See progress"]
    expect mine.grace.open_tab("/").texts(css(".stages [aria-current]"))
      == ["Draft", "Engineers predict", "Crews answer"]
    expect prompts(mine.joseph) == ["Predict 1 area", "View"]
    expect prompts(mo) == ["Answer now"]

    mo.send(Server.replies.send(answering, mine.south, [true, true]))
    expect prompts(mo) == ["You've answered"]
    mine.close(answering)
    expect prompts(mo) == ["See the results"]
  })
}
