// Helpers for the tests that run the real server on a simulated network, disk and clock.
import json
import server/access_test
import server/scenarios { Reply, TestClient, as_user, mail_relay_address }
import ./main
import ./plan { Farm }

fn token_of(name: Str) -> Text { "a-long-token-for-{name}" }

pub fn with_server(scene: fn()) {
  names = ["ann", "bo", access_test.names[0], access_test.names[1]]
  contractors = names.map(name => "{name}:{token_of(name)}").join(",")
  relay = mail_relay_address("smtp")
  scenarios.run(
    main.main,
    settings: ["CONTRACTORS={contractors}", "SMTP={relay}", "MAIL_FROM=gang@example.com"],
    scene,
  )
}

pub fn contractor(name: Str) -> TestClient {
  as_user(name).with_header("authorization", "Bearer {token_of(name)}")
}

// A farm where the gang shears 100 a day, whose farmer is at NAME@example.com.
pub fn farm(name: Str, flock: Int) -> Farm {
  Farm { name, email: "{name.lower_ascii()}@example.com", flock, daily_tally: 100 }
}

pub fn plan_json(farms: List<Farm>, name: Str = "Autumn") -> Text {
  json.object().put("name", name).put("start", "2027-03-01").put("farms", farms).finish()
}

// In dry weather: Glen on March 1 and 2, Hill on the 3rd and 4th, and Isle on the 4th.
pub fn three_farms() -> List<Farm> { [farm("Glen", 200), farm("Hill", 150), farm("Isle", 50)] }

// Plans a run that starts on Monday 2027-03-01, and returns its path.
pub fn plan_run(client: TestClient, farms: List<Farm> = three_farms()) -> Text {
  "/runs/{client.post("/runs", plan_json(farms)).text_at("id")}"
}

// Each farm's start and finish on a board, as in "03-01..03-02".
pub fn dates_on(board: Reply) -> List<Text> {
  List.filled_by(board.int_at("farms.size"), at => {
    "{board.text_at("farms.{at}.start")}..{board.text_at("farms.{at}.finish")}".replace("2027-", "")
  })
}
