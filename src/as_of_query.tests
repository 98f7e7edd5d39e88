import tasks
import server/scenarios { checkpoint, move_clock, power_loss, set_disk_fault, start, wait }
import ./scene { admin, grant, refusal, sign_up, with_server, withdraw }

with scenarios

test "what was believed on a past date outlasts a correction" {
  with_server(() => {
    (quinn, _) = (admin(), sign_up("ann"))
    _ = grant(quinn, "ann", "stress")
    move_clock(24h)
    believed = quinn.get("/people/ann/authority?as_of=2027-03-01")
    expect believed.int_at("holds.size") == 1

    withdrawn_at = withdraw(quinn, "ann", "stress").text_at("recorded_at")
    expect quinn.get("/people/ann/authority?as_of={withdrawn_at}").int_at("holds.size") == 0
    expect quinn.get("/people/ann/authority?as_of=2027-03-01").body == believed.body
  })
}

test "a time that isn't over can't be asked about" {
  with_server(() => {
    quinn = admin()
    for as_of in ["2027-03-01", "2027-03-01T10:00:00Z", "9999-12-31"] {
      expect refusal(quinn.get("/people/quinn/authority?as_of={as_of}")) == "400 not_past"
    }

    for as_of in ["", "yesterday", "2027-02-30"] {
      expect refusal(quinn.get("/people/quinn/authority?as_of={as_of}")) == "400 bad_as_of"
    }
  })
}

test "someone who joins later doesn't change a past answer" {
  with_server(() => {
    (quinn, question) = (admin(), "/people/ann/authority?as_of=2027-02-01")
    believed = quinn.get(question)
    _ = sign_up("ann")
    _ = grant(quinn, "ann", "stress")
    expect quinn.get(question).body == believed.body
  })
}

test "a past answer outlasts a power loss and a clock that's set back" {
  with_server(() => {
    (quinn, _) = (admin(), sign_up("ann"))
    _ = grant(quinn, "ann", "stress")
    move_clock(48h)
    question = "/people/ann/authority?as_of=2027-03-02"
    believed = quinn.get(question)
    expect believed.int_at("holds.size") == 1

    power_loss()
    move_clock(-40h)
    start([])
    expect withdraw(quinn, "ann", "stress").status() == 201
    expect quinn.get(question).body == believed.body
  })
}

test "a question waits for the earlier writes that are still being saved" {
  with_server(() => {
    (quinn, _) = (admin(), sign_up("ann"))
    _ = grant(quinn, "ann", "stress")
    question = "/people/ann/authority?as_of={Moment.from_ms(checkpoint().at) + 1s}"
    set_disk_fault(:slow(5s))

    // With a second write, the moment has been settled, but not yet on the disk.
    has_second_write = each(false, true)
    (_, _, believed) = tasks.all(
      () => withdraw(quinn, "ann", "stress"),
      () => {
        wait(2s)
        if has_second_write { _ = grant(quinn, "ann", "fatigue") }
      },
      () => {
        wait(3s)
        quinn.get(question)
      },
    )

    set_disk_fault(:ok)
    expect believed.int_at("decisions.size") == 2
    expect quinn.get(question).body == believed.body
  })
}

test "a record is known from the millisecond that it was made, however that's written" {
  with_server(() => {
    (quinn, _) = (admin(), sign_up("ann"))
    made = time.parse_moment(grant(quinn, "ann", "stress").text_at("recorded_at"))
      else panic("it isn't a time")
    move_clock(24h)
    for (as_of, status) in [
      ("{made}", 200),
      ("{made - 1ms}", 404),
      ("{made - 1ms}".replace("Z", "999999Z"), 404),
      ("{made - 5h}".replace("Z", "-05:00"), 200),
      ("{made - 5h - 1ms}".replace("Z", "-05:00"), 404),
    ] {
      expect quinn.get("/people/ann/authority?as_of={as_of}").status() == status
    }
  })
}

test "a date stands for its last millisecond" {
  expect parse_as_of("2027-02-28") == time.parse_moment("2027-02-28T23:59:59.999Z")
}
