# Notes

## Open questions about the spec
- **Does fixing a role overrule a performer who didn't offer to play it?** We say no: the assignment
  is reported as conflicting, so that the director asks them first.
- **Which of two conflicting fixed assignments wins?** The one that's listed first. The other role
  goes to anyone else who is willing and free, and the report says who.
- **Can people change costume while they walk?** We say no, which is the safer reading: the times
  add up.

## Rules that must always hold
1. Nobody plays two roles that are on stage together.
2. Each role keeps one performer throughout.
3. Every change allows the stated dressing and walking time.
4. The director's fixed assignments are kept, or reported as conflicting.
5. Nobody is given a role that they aren't willing to play.
6. No role goes missing: it's cast or it's called out, and it's never left uncast while a willing
   performer could fit it in.
