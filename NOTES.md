# Notes

## Open questions about the spec
- **What's the temperature limit?** The spec gives none, so each route file has to. Milk that's exactly at the limit is accepted.
- **Can a driver take part of a farm's tank?** The spec has one depth for each stop, so the whole tank is taken or none of it.
- **May organic and conventional milk ever be mixed?** The form never proposes it. If the driver does it anyway, the form asks first and then records it, because an unrecorded mixing would be missing from the traces.
- **Does the pump itself carry milk from one compartment to another?** It's assumed not to. Milk reaches a compartment only from a farm, or by being pumped into it.
- **Does the dairy meter each compartment, or the whole tanker?** Each compartment, and it's emptied in one go.

## Rules that must always hold
1. No compartment is overfilled.
2. Milk above the temperature limit isn't accepted.
3. Every liter collected is assigned to a compartment, and stays in one until it's delivered.
4. A trace names every farm whose milk could have reached that compartment since its last wash.
5. The form never proposes mixing organic and conventional milk, and never calls milk organic if conventional milk could have reached it.
6. The liters are the ones that the farm's own tank chart gives for the depth.
7. An entry that the screen shows as recorded is still there after a crash or a power cut.
