// These tests run the real main, and look for a hidden recipient's address in all that it writes.
import server/scenarios { Peers, checkpoint, wait }
import ../test_helpers/machine { brake, post, thread_of, with_worker }
import ../test_helpers/recording_company { RecordingCompany, arrives, config, readers_of }
import ../test_helpers/small_storm { everyone, hold_two, start_storm }

with scenarios, Peers = RecordingCompany {}

test "a hidden recipient gets the message, and is named only to their own server" {
  with_worker(config(), () => {
    since = checkpoint()
    post("news", "ann", "To: bo@co, typo@co\nBcc: gus@co, secret@co")
    expect arrives("news", "bo gus")
    expect since.places_reached("gus@co") == [:peer("directory"), :peer("west")]
    expect since.places_reached("secret@co") == [:peer("directory")]
    expect since.was_logged("typo@co")
      and Peers.letters.all(letter => not letter.text.contains("gus"))
  })
}

// What a relay adds to a message that it's taking to gus.
const for_gus = "Delivered-To: gus@co\nReceived: from a by b\n for <Gus@CO>; Sat, 9 Jan 2027"

fn is_named_in_a_letter(name: Str) -> Bool {
  Peers.letters.any(letter => letter.text.lower_ascii().contains(name))
}

test "a relay's fields don't reveal a hidden recipient" {
  with_worker(config(), () => {
    post("news", "ann", "{for_gus}\nTo: bo@co\nBcc: gus@co")
    expect arrives("news", "bo gus") and not is_named_in_a_letter("gus")
  })
}

test "a server's complaint about a hidden recipient doesn't put their address in the log" {
  with_worker(config(), () => {
    post("earlier", "ann", "To: gus@co")
    expect arrives("earlier", "gus")
    since = checkpoint()
    Peers.complaint = each(200, 400, 404, 503)
    post("cached", "ann", "Bcc: gus@co")
    post("fresh", "ann", "Bcc: hal@co")
    wait(1m)
    expect since.was_logged("will try the directory again")
    expect since.places_reached("gus@co") == [:peer("west")]
    expect since.places_reached("hal@co") == [:peer("directory")]
  })
}

test "a release names no hidden recipient in the log, or to anyone but their own server" {
  with_worker(config(), () => {
    (thread, _, _) = hold_two()
    post("fifth", "ed", "To: all@co\nBcc: ivy@co, secret@co\nReferences: <oops@co>")
    wait(1s)
    since = checkpoint()
    expect brake("release {thread} {each("--all", "--all --combine")}").exit_code == 0
    expect arrives("fifth", "{everyone} ivy")
    expect since.places_reached("ivy@co") == [:peer("west")]
      and since.places_reached("secret@co").is_empty()
    expect Peers.letters.all(
      letter => not letter.text.contains("ivy") and not letter.text.contains("secret")
    )
  })
}

test "a relay's fields don't reveal a hidden recipient of released replies" {
  with_worker(config(), () => {
    start_storm()
    for id in ["third", "fourth"] {
      post(id, "cy", "{for_gus}\nTo: all@co\nBcc: gus@co\nReferences: <oops@co>")
    }

    wait(2s)
    (options, in_one_message) = each(("--all", ""), ("--all --combine", "{everyone} gus"))
    expect brake("release {thread_of("oops")} {options}").exit_code == 0
    expect arrives("third", "{everyone} gus") and arrives("fourth", "{everyone} gus")
    expect readers_of("Subject: 2 replies") == in_one_message
    expect not is_named_in_a_letter("gus")
  })
}
