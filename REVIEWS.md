# Reviews

## 2027-01-09, at bfbc6b1
I ran the built program against a pretend directory and mailbox servers, and found three bugs.

### Bugs
**1. A storm that's being held delays small mail by over a minute if the mailbox server is slow.**
- *Input.* The config has its defaults and one server, which takes 1 s for each request. all@co has 2,000 people. 300 people each reply with `To: p0@co`, `Cc: all@co` and `References: <root@co>`. Six seconds after the worker starts, when inbox/ and queue/ are empty, three more messages arrive: a reply in that thread to p999@co alone, an unrelated note to p997@co, and an unrelated message to all@co.
- *Right answer.* The reply and the note arrive within a few seconds. SPEC.md says that ordinary mail keeps moving, and that a hold never blocks a small reply. So do rules 7 and 9 in NOTES.md, neither of whose two limits applies, and its line that "a backlog doesn't keep new mail waiting".
- *What it did.* The reply and the note each took **75 s**, while the message to all 2,000 was finished in 4 s. With `max_deliveries` 0 and replies arriving at ten a second, the wait was 68 s after 300 replies and 136 s after 600. After 300 it was 27 s with a server that takes 0.5 s, and 43 s if the replies named nobody. With no storm it's 1.1 s.

**2. One reply's failing list stops every other reply in its release.**
- *Input.* `small_audience` is 3 and `max_deliveries` is 0. Five replies to all@co, which has 100 people, are held. Only the fifth is also to the list bad@co. The directory then begins to answer 500 for bad@co alone, and the worker is restarted, so that it has no earlier answer. Run `release THREAD --all`, without `--combine`.
- *Right answer.* The first four go out, as they do if the fifth is released by a command of its own, even an earlier one. Rule 8 says "Somebody else's slow list doesn't delay my mail". README.md's exception is for waiting one's turn in a thread, and nothing is ahead of this release.
- *What it did.* It printed `released 5 replies`, and nobody got any of them in two minutes. They all went once bad@co was mended. Meanwhile `held` said `0 waiting`, and `discard` refused the fifth, so the moderator could neither see the four nor free them.

**3. A binary body is damaged without warning.** This needs a relay that passes on unencoded binary, which few do.
- *Input.* A message to one person, with CR LF line ends in its header, `Content-Type: application/octet-stream` and `Content-Transfer-Encoding: binary`. Its body is `89 50 4E 47 0D 0A 1A 0A 00 0A 0D`, which begins as every PNG does.
- *Right answer.* The same bytes arrive. README.md says that the body is kept, and NOTES.md knows of `binary` parts.
- *What it did.* It delivered `89 50 4E 47 0D 0A 1A 0D 0A 00 0D 0A 0D`, with a CR before each lone LF.

### For the owner to decide
README.md or NOTES.md allows each of these but the last. I saw them all, and each could hurt someone.
- **A hidden person can be revealed.** With `Bcc:` a list or an alias, a relay's `Received: by x for <p50@co>` went to everyone, though p50 had only a hidden copy.
- **One malformed address loses the message for everyone, and its sender isn't told.** `To: p2@co, Lee, Ann <p3@co>` reached nobody. Nor did `To: p2@co, p3@[IPv6:::1]`, which is valid, or the obsolete forms `p2(c)@co` and `<@relay:p2@co>`. A server's 400 also gave up 100 people, with no word to the sender.
- **A named person can miss a released reply.** Their early copy was refused with 422. Their mailbox then worked again, and the release reached the other 99 but not them.
- **A named person doesn't always get a held reply "right then".** They waited 19 s behind another reply's slow list. If the lookup of the reply's sender, or of another of its lists, keeps failing, they get nothing, and `held` doesn't list it.
- **Second copies.** A relay's retry that differed in `X-Spam-Status` arrived twice. So did a held reply whose named person had a new main address by its release.
- **`--combine` can fill the disk.** 300 replies of 50 KB that each named someone different, 16 MB in all, made 2.4 GB in outbox/.
- **`--saying` can choose a useful reply for what it quotes.** "remove me" chose "The mug is in room 4", which quoted it below `*From:* Bo`. It missed an HTML reply that did say it.
- **A reply can pass a hold.** One that named only an unknown message reached all 2,000.
- **Sixteen messages with eight slow addresses each delay new mail.** A note waited 19 s for their 20 s lookups.
- **A symbolic link in inbox/ stays there,** undelivered, and nothing is logged.

### What held up
- Four storms of 150 replies, each with 25 kills or stops, relays' retries, 503s, a closed mailbox, and two moderators releasing at once, combined or not. Everyone with an open mailbox got each reply once, no sender was told twice, there was one alert, no Bcc address was seen, and no combined message was too large.
- A spool that the previous version wrote, a second worker, redirects, errors that quote a hidden address, an empty list, an empty file and odd file names.
- A message of 300 MB with two closed mailboxes, one with 50,000 Bcc addresses, and about 20 odd MIME bodies.

I didn't try power cuts, a full disk, or what's forgotten after a week.

### What's called proved
In a scratch copy I made these nine slips together, and all 196 claims were still proved. README.md now calls those jobs only tested.
- A new message's lookups leave out Bcc, and so do a release's.
- Only a letter's first batch is saved, and only a job's first file is synced.
- The brake is given a `small_audience` of 0, and its window is read as seconds.
- Every reply in a release is grouped as if it were the first.
- `discard` drops every waiting reply, whichever were chosen.
- The sweep deletes the copies of the replies that it should keep.

## 2027-01-09, at 2b70fb3
A second review of the same code, which looked where the first didn't: a directory that's unreliable or slow for every address, reused ids, the week-old sweep, and trouble with the spool. I ran the built program against a pretend directory and mailbox servers, and found three more bugs.

### Bugs
**4. A message to a large list never arrives if the directory fails now and then.**
- *Input.* The config has its defaults. all@co has 1,000 teams of ten people. The directory takes 50 ms, and answers 500 to one lookup in a hundred, at random. No address is at fault, and one that failed can be asked again at once. Send one message to all@co.
- *Right answer.* It arrives within a few minutes at most. It takes 7 s with no errors, and 8 s if one lookup in fifty gets a 503. NOTES.md says that a failed lookup is tried for as long as it takes.
- *What it did.* **Nobody had it after 30 minutes,** and it was getting no closer. It had been answered for 864 of its 1,001 addresses after five minutes, and from then on only asked those again. The log said only "will try the directory again". These were stuck in the same way:
  - 200 teams, as in test/storm.py, with a 500 for one lookup in twenty. It never got beyond 116 addresses.
  - 1,000 teams, and a directory that allows five lookups a second, and answers the rest with 429 and no Retry-After. That's 200 s of lookups, and it never got beyond 80 addresses.
  - `release THREAD --all` after a restart, of 300 replies that each name a different person and one flat list, with a 500 for one lookup in twenty. It printed `released 300 replies`, and nothing had gone after 25 minutes. `held` said `0 waiting`.

**5. In an ordinary storm, named people and the moderator wait ten minutes for what takes seconds.**
- *Input.* The config has its defaults. all@co is a flat list of 2,000 people, and the directory takes 2 s for every lookup. Once a first message to all@co has gone, 300 replies arrive together. Reply n has `To: p(n-1)@co`, `Cc: all@co` and `References: <root>`, as Reply All writes it. After 20 s, release the first held reply.
- *Right answer.* Each named person has their copy within seconds: README.md says "right then", and SPEC.md says that the directory is slow. Without References, the same 300 messages need the same lookups, and all had reached all 2,000 people in **6 s**.
- *What it did.* The last named person waited **603 s**, and the release took **585 s**. After 20 s, `held` listed 6 of the 297 replies that it would hold. The directory was asked only one or two questions at a time, of the 128 that are allowed. README.md says that a broad reply waits its turn in its thread, and the first review saw 19 s behind one slow list. But here no list is slower than any other address, and this is the storm that the program is for.

**6. A reply that reuses a first message's id draws that message's thread into another thread's hold.** This needs a sender or a mail program that repeats an id.
- *Input.* `small_audience` is 3, `max_deliveries` is 150, and all@co has 100 people. Three replies to `<mug>` go to all@co, so the third, from p3, is held. An unrelated message `<fire>` goes to all@co. Then p11 sends one person a note with `Message-ID: <fire>` and `References: <mug>`. Last, p3 sends all@co the first reply to `<fire>`, with `References: <fire>`.
- *Right answer.* All 100 get that reply, as they do without p11's note. NOTES.md says of a reused id that "Replies to that id follow the earlier one", and that one reply to everyone always gets through.
- *What it did.* Nobody got it. `held` listed it in the mug thread, where `discard --all` would drop it. p3 wasn't told, having been told about the mug. So anyone who has seen a first message can stop the broad replies to it while any other thread is held.

### For the owner to decide
I saw each of these, and README.md or NOTES.md allows it.
- **A hold can lapse minutes after a release.** Three replies had waited eight days, which I set up by backdating the spool. I released them to everyone, and the sweep ten minutes later forgot the thread. The next six replies to everyone all went out. NOTES.md allows that, but README.md's "a quiet week with nothing waiting" reads as if it couldn't happen.
- **One job that can't be saved stops all mail, at every restart.** With files limited to 1 MB, in place of a full disk, a 3 MB message made the worker exit four times in four, and no small note got out. A thread's file that I cut short did the same once a reply to it arrived, and plain `held` then listed no thread. In the first case, everything arrived once the limit was lifted.
- **One troubled mailbox holds up other people.** Four notes to a mailbox on which the server hangs delayed a note to someone else by 59 s. A 507 for one full mailbox kept a message from the other 499 in its batch, since only a 422 splits one.
- **One member's name in Latin-1 stops a whole list,** even in a field that the worker doesn't use, since the answer isn't then JSON.
- **A stale entry can override a good one.** A list had one person twice, the second time with a server that isn't in the config. Their copy waited for that server.
- **Many servers can use up the open files.** With 300 servers that take 2 s, five messages to everyone and a hard limit of 1,024 files, the worker exited. With 100 servers it didn't.

### What held up
- Small mail took under a second during a release of 300 replies to 100,000 people, during a combined release of 1,000, and while a dead server had 10 MB batches waiting.
- 20,000 out-of-office replies in one thread were all delivered, in 99 s.
- 600 messages from Python's mail library, with odd display names, groups, Bcc and attachments, half of them held and combined. Each reached just its people once, with its parts unchanged and no Bcc.
- The sweep kept a thread with replies waiting, and its hold, and they could still be released.
- About 20 other odd answers from the directory, a 413 sent before the request was read, 13 odd configs, and a spool reached through a link. An inbox/ that links outside the spool stops the worker with an error.

I didn't try power cuts, a disk that's really full, or https.
