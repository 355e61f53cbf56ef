# Notes

## Open questions
SPEC.md is a brief. These are the choices that the owner is most likely to want otherwise.

- **How does the worker talk to the outside?** Messages arrive as ordinary mail files in a folder. The directory and the mailbox servers are called over HTTP, because a batch can then carry a key that lets a server drop a repeat, which SMTP can't promise.
- **When has growth run away?** When a thread's replies have caused 5,000 deliveries within an hour. The reply that crosses that line still goes out, since the brief holds *further* replies. So one reply to everyone always gets through, however large the list.
- **Is "one explanation" for each reply or each sender?** It's one for each sender in each thread.
- **Should a sender hear of a mistyped address?** The brief has no bounces, so it's only logged.

## Rules that must always hold
1. I get one copy of a message, however many lists lead to me.
2. Nobody learns who got a hidden copy, and a combined message shows me only the replies that were sent to me.
3. A small reply is never held, whatever has happened in its thread.
4. Once a thread has run away, no broad reply goes out until a moderator says so, and a released reply goes out once.
5. If my replies are held, I'm told once for that thread.
6. A message that the worker has taken is never lost, even if the power fails or a server is down.
7. A storm, a slow list or a dead mailbox server doesn't stop other mail.
