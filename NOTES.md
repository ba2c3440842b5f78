# Notes

## Open questions
SPEC.md is a brief, so these were decided here. Each takes the answer that recommends less.

- **How does the balancer spread moved traffic?** Assumed: over the service's servers in all other
  zones, in proportion to capacity. So one busy server can limit its whole service, and one that's
  already past a limit makes the safe shift zero.
- **How does memory grow with requests?** A snapshot doesn't say. Assumed: the worst that a server
  could do and still reach its capacity, which is a point of memory for each point of load.
- **Does a stale server in the failing zone still have traffic to move?** Assumed: yes, at its last
  reported rate.

## Rules that must always hold
1. No request is lost or invented: what a service's servers give up equals what its other servers
   receive, exactly.
2. A recommended shift pushes no receiving server past its limit on load, delay or memory.
3. A server with a stale reading receives nothing, and nor does one in a zone that's being drained.
4. No server gives up more requests than it has.
5. The recommended shift is the largest safe one: any more would take a server past a limit, or is
   more than the zone has.
6. The SIMD code gives every server the same verdict as the plain code.
