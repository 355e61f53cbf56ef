# Notes

## Open questions
None.

## Rules that must always hold
1. I get one copy of a message, however many lists lead to me, and however long they took, even if a relay retries, my batch is refused, or I got it by name before it was released.
2. Nobody learns who got a hidden copy, and a combined message shows me only the replies that were sent to me. A relay's delivery fields never tell me who got a hidden copy.
3. A small reply is never held, whatever has happened in its thread.
4. Once a thread has run away, no broad reply goes out until a moderator says so or the hold lapses, except to the people that it names (rule 14), and a released reply goes out once.
5. If replies that I wrote are held, I'm told once for that thread. An automatic reply gets no explanation, and doesn't use mine up.
6. A message that the worker has taken is never lost, even if the power fails or a server is down.
7. A storm, a slow list or a dead mailbox server doesn't stop other mail.
8. Somebody else's slow list doesn't delay my mail, even in my own thread or my own release, unless our replies are combined.
9. My small reply doesn't wait for its thread's storm, and my small mail doesn't wait for any storm's explanations and named copies. Those arrive, however much other mail there is.
10. Somebody else's closed mailbox or damaged entry doesn't cost me my mail.
11. As moderator I get one alert for each hold, even if the worker is killed.
12. A filter releases or discards just the waiting replies that `held` would list with it, and never one that only quotes the text.
13. Mail keeps moving while a moderator's command reads replies, however large they are.
14. If a held reply names me and only a few others, and isn't automatic, I get it without a moderator, even if the worker is killed.
15. A held reply that doesn't name me doesn't reach me unless a moderator releases it.
16. If the directory answers each of my addresses sooner or later, my mail arrives, once.
17. A combined release doesn't need a copy of the replies on disk for each person, and a batch that's tried again has the same message under its key.
18. A released reply reaches me once, whenever the worker is stopped, and whatever it finds when it starts again.
19. A stop never loses a released reply, or makes it wait for another's list unless they're combined.

Rule 1 knows me by my main address, so a reply that I got by name comes again if that changes before its release.

Rule 17 has one exception: refused/ keeps a combined message whole.

Rules 7 to 9 have two limits. The inbox is taken in order, so a burst delays what's behind it. And at most 128 questions are open, so mail that needs a new one may wait for a place.

## Other rules
Messages
- A message's subject doesn't make it a reply, and a thread's first message is never held or counted.
- Spaces inside a message's id don't count, and a field may leave out the angle brackets around all of its ids.
- A reply's thread is chosen when it arrives, from all the messages that it names. It joins that of the earliest one that's known here, unless only another's has run away. Once a missing message has arrived, later replies below it join its thread. But they stay in the thread that had formed below it if only that one has run away.
- A reply that reuses an earlier one's Message-ID joins that one's thread only if it names it too. Replies to that id follow the earlier one.
- An explanation, an alert or a combined message is part of its thread, so a reply to one joins that thread.
- Mail that has waited over two seconds gets every other turn, and new mail gets the rest, so a backlog doesn't keep new mail waiting.
- Addresses are compared without regard to ASCII case. A sender who's on a list gets their own message.
- A message goes to rejected/ if it's malformed, lacks a required field, has Resent- fields or reaches nobody, unless it was let through to someone before a restart. An unknown address in any other message is logged and skipped, and the log names it only if it's in To or Cc.
- There are no bounces, so a sender doesn't hear of a mistyped address.
- Mail may be delivered in another order than it arrived. Of broad replies that are waiting for the directory together, any may be the ones that get through.

Holding
- The reply that takes a thread past its limit still goes out. So one reply to everyone always gets through, however large the list.
- Only the number of people makes a reply broad, whether they're named, hidden or on a list.
- Whom a held reply is let through to is settled when it's first held. A later change in the directory or the config, or a discard, neither adds anyone nor takes anyone away.
- Small replies count toward a thread's growth. Released ones, the copies that named people get of held ones, explanations and alerts don't.
- There's one explanation for each sender in each thread. A sender isn't told again after a thread is reopened. One who isn't a person in the directory isn't told at all.
- A reply that's to be held waits for its sender's lookup, unless it reaches the sender. No other message does.
- An alert goes to whoever the moderator's address leads to when it's sent, even if the thread has been reopened by then. One that reaches nobody isn't tried again.
- The first word of an Auto-Submitted field ends at a space, a semicolon or a parenthesis. An empty field makes a reply automatic, and so does any one of several that isn't `no`.
- Releasing or discarding replies doesn't lift the hold, and reopening a thread doesn't release them.
- A released reply goes to the people who are on its lists once it has been released, or to rejected/ if there's nobody. It leaves out those that it was let through to, even if their server has yet to take that copy, or refused it. If that leaves no one, nothing is sent or rejected.
- A combined message has its replies in the order that they arrived. Someone who was sent only one of them gets it as it was written.
- No combined message has more than `max_combined_bytes` as it's delivered, before base64. A larger release makes several, and a reply that's too large to join another goes as it was written.
- A message is forgotten a week after it was passed or held, unless it's still waiting, or it began a hold whose alert is. A thread, with its hold and its explanations, is forgotten along with its last message. Until then, a reply to any of its messages still joins it.

Words and filters
- An attachment is a part whose Content-Disposition is `attachment`, with all that's inside it. A part of a multipart/digest that has no Content-Type is an enclosed message.
- A part can't be decoded if its base64 or quoted-printable is damaged, or it names any other encoding but 7bit, 8bit or binary. No later part is tried.
- A charset's name is compared without regard to case, and other names for it, such as `latin1`, count as anything else.
- A line ends at a CR, an LF or both. A byte order mark at the start isn't part of the words.
- A listing's 72 characters are Unicode code points.
- `held THREAD` prints its first line even for an open thread with nothing waiting, which plain `held` leaves out.
- `--from` takes the sender's main address, which `held` lists, and not an alias. If it's repeated, the last one counts.
- A filter chooses among the replies that were waiting when the command began, and leaves out any that another moderator has decided since.

Other servers
- Messages arrive as files, and the directory and the mailbox servers are called over HTTP, so that a batch can carry a key that lets a server drop a repeat.
- The directory's answers may be up to 256 MB, and are used for five minutes.
- A message or a release keeps the answers that it has while it waits for the rest, however long that takes, and whatever fails. So it can go to someone who has left a list meanwhile. After a restart it starts afresh.
- A failed lookup or batch is tried for as long as it takes, at most five minutes apart. Each try may take a minute.
- The log has one line for each failed lookup, which names the oldest job that's waiting for it.
- Nothing empties refused/ or rejected/.
- A batch for a server that isn't in the config waits until the worker is started with one that has it.
