// These tests run the real main on ordinary mail, with servers and entries that may let it down.
import server/scenarios { Peers, becomes_true, checkpoint, main_host, set_peer, wait }
import ../test_helpers/machine { files_in, post, restart_with, with_worker }
import ../test_helpers/recording_company { RecordingCompany, arrives, config, readers }
import ../test_helpers/small_storm { everyone }

with scenarios, Peers = RecordingCompany {}

test "each person gets one copy, however many lists lead to them" {
  with_worker(config(), () => {
    post("news", "ann", "To: All <ALL@co>, eng@co\nCc: boss@co, cy@co, typo@co")
    expect arrives("news", everyone)
    expect Peers.lookups.sorted() == ["all@co", "boss@co", "cy@co", "eng@co", "sales@co", "typo@co"]
  })
}

test "a message that's malformed or for nobody is set aside" {
  with_worker(config(), () => {
    post("bad", "ann", "To: bo")
    post("lost", "ann", "To: typo@co")
    post("fine", "ann", "To: bo@co")
    expect arrives("fine", "bo")
    expect files_in("rejected") == 2 and files_in("inbox") == 0 and files_in("queue") == 0
  })
}

test "a server that's down gets its mail later, and doesn't delay the other" {
  with_worker(config(), () => {
    set_peer("west", each(:down, :stall, :status(404), :status(500)))
    for id in 0..6 { post("n{id}", "ann", "To: all@co") }
    expect becomes_true(5s, () => Peers.letters.size == 18) and readers("n5") == "ann bo cy"
    set_peer("west", :ok)
    expect becomes_true(2m, () => Peers.letters.size == 36 and files_in("outbox") == 0)
  })
}

test "a batch that its server refuses is kept, and isn't sent again" {
  with_worker(config(), () => {
    set_peer("west", :status(each(400, 413, 422)))
    post("news", "ann", "To: bo@co, di@co")
    expect becomes_true(5s, () => files_in("refused") == 1 and files_in("outbox") == 0)
    expect arrives("news", "bo")
  })
}

test "mail for a server that isn't in the config waits until it is" {
  with_worker(config(), () => {
    restart_with(config().replace(`"west":`, `"north":`))
    post("news", "ann", "To: bo@co, di@co")
    expect arrives("news", "bo")
    restart_with(config())
    expect arrives("news", "bo di")
  })
}

test "mail waits for a directory that's down" {
  with_worker(config(), () => {
    set_peer("directory", each(:down, :status(404)))
    post("news", "ann", "To: all@co")
    wait(20s)
    set_peer("directory", :ok)
    expect becomes_true(1m, () => readers("news") == everyone)
  })
}

test "a list's damaged entries cost nobody else their mail, and aren't named in the log" {
  with_worker(config(), () => {
    Peers.lists["team@co"] = ["cy@co", "di@co", "ed@co"]
    Peers.answers["starters@co"] = `{"type":"list","lists":[null,"team@co"],"people":[`
      + `{"address":"ann@co","server":"east"},{"address":"bo@co"},`
      + `{"address":null,"server":"east"},null]}`
    since = checkpoint()
    post("news", "ann", "{each("To", "Bcc")}: starters@co")
    expect arrives("news", "ann cy di ed")
    wait(10m)
    expect readers("news") == "ann cy di ed" and files_in("queue") == 0
    expect Peers.lookups == ["starters@co", "team@co"]
    expect since.log_lines().count(line => line.contains("left out")) == 4
    expect not since.was_logged("@co")
  })
}

test "a person whose own entry is damaged counts as unknown" {
  with_worker(config(), () => {
    Peers.answers["bo@co"] = `{"type":"person","address":"bo@co"}`
    Peers.answers["gus@co"] = `{"type":"person","address":"gus@co","server":null}`
    since = checkpoint()
    post("news", "ann", "To: ann@co, bo@co\nBcc: gus@co")
    expect arrives("news", "ann")
    expect since.was_logged(`doesn't know "bo@co"`) and not since.was_logged("gus")
  })
}

test "whatever fails, each person gets one copy, even if a list changes meanwhile" {
  with_worker(config(), () => {
    post("news", "ann", "To: eng@co, legal@co")
    simulate(() => wait(1s))
    Peers.lists["eng@co"].reverse()
    main_host().power_loss()
    main_host().start()
    expect becomes_true(6m, () => readers("news") == "cy di ed flo gus hal ivy")
  })
}

test "in any order, and whatever fails, messages that share questions each arrive once" {
  with_worker(config(), () => {
    Peers.slow_address = "sales@co"
    for id, list in ["all", "sales", "eng", "all"] { post("n{id}", "ann", "To: {list}@co") }
    simulate(() => wait(1s))
    main_host().power_loss()
    main_host().start()
    expect becomes_true(10m, () => Peers.letters.size == 6 + 6 + 4 + 6)
    expect ["n0", "n1", "n3"].all(id => readers(id) == everyone) and readers("n2") == "cy di ed flo"
  })
}
