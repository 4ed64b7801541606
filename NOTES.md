# Notes

## Open questions about the spec
- **What happens to evacuated traffic that has nowhere to go?** It becomes unserved, so that an evacuation really empties the center. A preview shows how much that would be. Traffic that does have somewhere to go stays put until that center has warmed up.
- **May a rise in demand be served before the next step?** No. Only a step raises a center's load, so the extra is unserved until then.

## Rules that must always hold
1. An edge's assigned and unserved traffic add up exactly to the demand that it last reported.
2. No step raises a center's planned load beyond its capacity, or by more than its warming limit. Nothing but a step raises it at all.
3. Edges that are still using old splits can't push a center past either limit.
4. Traffic that's restricted to certain regions is never assigned anywhere else, even during an evacuation.
5. An evacuated center gets no more traffic, and it empties without dropping visitors whom the other centers have room for.
6. The splits settle on serving as many visitors as possible, with low delay.
7. A split that an edge was given, and an evacuation that was accepted, survive a crash.
