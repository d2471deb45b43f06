# Notes

## Open questions
- **May a department's projects be given more between them than the department has?** SPEC.md says that its limit is "divided" among them, but also that the quotas are nested and that a refusal names its limit. With a strict division a department's limit could never refuse anything. So the server allows both, and enforces both limits.
- **What if the operator lowers a limit below what's in use, or removes a project that has data?** The server refuses to start and says which, since it would otherwise have to break the limit or delete data.
- **Should completing an upload replace an object of the same name?** It's refused, so that nothing is lost by accident. The upload stays open, and can be completed once the old object is deleted.

## Rules that must always hold
1. No project or department ever exceeds its limit, even when parts race each other.
2. Charged space always equals stored bytes plus open reservations.
3. A completion that names a missing or replaced part changes nothing.
4. What I download is exactly the versions that I named, in the order that I named them.
5. What the server has confirmed survives a crash or a power failure.
6. A part that fits isn't refused for space, and a refusal names the limit that it didn't fit.
7. No other project can see or change my uploads and objects.
