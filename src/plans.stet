// What the farm decides about a weekend. These are parts of one module, since a call's address has
// its module's name, as /_calls/plans/confirm does.
part plans/pinning, plans/keep_everyone, plans/promising, plans/confirming
