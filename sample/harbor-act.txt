# An invented statute. README.md describes the format.
statute: Gullhaven Harbor Act
effective: 1998-04-01

section 1: Short title
    This Act may be cited as the Gullhaven Harbor Act.

section 2: Definitions
    In this Act:
section 2(a)
    "harbor" means the tidal waters between Cormorant Point and the Old Mole;
section 2(b)
    "vessel" means any craft that is used to carry people or goods by water;
section 2(c)
    "harbormaster" means the officer appointed under section [3].

section 3: The harbormaster
section 3(1)
    The town council shall appoint a harbormaster for a term of five years.
section 3(2)
    The harbormaster may direct where and when any vessel is to anchor, moor or unload.

section 4: Harbor dues
section 4(1)
    The owner of a vessel that enters the harbor shall pay dues of 4 crowns for each ton, within
    thirty days of its arrival.
section 4(2)
    No dues are payable for:
section 4(2)(a)
    a lifeboat;
section 4(2)(b)
    a vessel that takes shelter from a storm and lands no cargo; or
section 4(2)(c)
    a ferry that is licensed under section [6].
section 4(3)
    Unpaid dues may be recovered by detaining the vessel under section [9].

section 5: Speed
    No vessel shall exceed eight knots in the harbor, or four knots within fifty meters of a quay.

section 6: Ferries
section 6(1)
    No person shall run a ferry across the harbor without a license from the harbormaster.
section 6(2)
    A licensed ferry shall carry the mail free of charge.

section 7: Pilots
    A vessel of more than 500 tons shall take a pilot before it passes Cormorant Point.

    The pilot's fee is a debt of the owner, and may be recovered as dues are under section [4(3)].

section 8: Wrecks
section 8(1)
    The owner of a vessel that sinks in the harbor shall mark it at once, and shall remove it within
    ninety days.
section 8(2)
    If the owner fails to comply with section [8(1)], the harbormaster may remove the wreck at the
    owner's cost.

section 9: Detention of vessels
    The harbormaster may detain a vessel until all that its owner owes under this Act is paid.

section 10: Penalties
section 10(1)
    A master who breaks section [5] or section [7] is liable to a fine of 200 crowns.
section 10(2)
    A person who disobeys a direction under section [3(2)] is liable to a fine of 100 crowns.

section 11: Appeals
    An owner whose vessel is detained under section [9] may appeal to the town magistrate within
    fourteen days.
