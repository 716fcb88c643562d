# Invented amendments to the Gullhaven Harbor Act, in the order that they were passed.

amendment 1: Harbor Dues Act 2001
passed: 2001-09-12
effective: 2002-01-01

in 4(1) replace "4 crowns" with "6 crowns"
insert 4(2)(aa) after 4(2)(a)
    a fishing boat of less than twelve meters;


# Passed before No. 3, but it takes effect after it, and changes the words that No. 3 put in.
amendment 2: Clean Water Act 2003
passed: 2003-05-20
effective: 2006-01-01

insert 5A after 5: Oil and refuse
section 5A(1)
    No person shall discharge oil, ballast or refuse into the harbor.
section 5A(2)
    The master of a vessel shall report any spill to the harbormaster within one hour.
in 10(1) replace "500 crowns" with "2,000 crowns"
in 10(1) replace "section [5] or" with "section [5], section [5A(1)] or"


amendment 3: Safe Navigation Act 2004
passed: 2004-03-02
effective: 2004-07-01

replace 5: Speed and wash
    No vessel shall exceed six knots in the harbor, or raise a wash that endangers a moored vessel.

    This section doesn't apply to a lifeboat on service.
in 10(1) replace "200 crowns" with "500 crowns"


# This leaves 4(2)(c) citing a section that's gone.
amendment 4: Harbor Bridge Act 2009
passed: 2009-02-17
effective: 2009-10-01

repeal 6


# This corrects two citations and overlooks the rest, which now lead to the wrong sections.
amendment 5: Statute Revision Act 2012
passed: 2012-06-05
effective: 2013-01-01

renumber 7 as 6, 8 as 7, 9 as 8, 10 as 9, 11 as 10
in 7(2) replace "[8(1)]" with "[7(1)]"
in 10 replace "[9]" with "[8]"


# Set aside: the ferry section was repealed, and today's section 6 has no subsection (2).
amendment 6: Postal Services Act 2015
passed: 2015-04-14
effective: 2015-09-01

in 6(2) replace "free of charge" with "at the postal rate"


# Nos. 7 and 8 share a day. No. 7 was passed first, so it applies first.
amendment 7: Harbor Finance Act 2018
passed: 2018-03-06
effective: 2019-01-01

in 4(1) replace "6 crowns" with "9 crowns"
in 4(1) replace "thirty days" with "fourteen days"


amendment 8: Harbor Finance (Relief) Act 2018
passed: 2018-11-27
effective: 2019-01-01

in 4(1) replace "9 crowns for each ton" with "7 crowns for each ton of cargo"


# Set aside: section 7(2) says "owner" once, but 7(1) says it too, and the amendment names just 7.
amendment 9: Salvage Act 2021
passed: 2021-08-10
effective: 2022-02-01

in 7 replace "owner" with "owner or charterer"
in 7(1) replace "ninety days" with "sixty days"


# Retroactive: it takes effect before the day it was passed.
amendment 10: Storm Relief Act 2024
passed: 2024-03-19
effective: 2023-11-01

replace 4(2)(b)
    a vessel that takes shelter from a storm, even if it lands cargo to make repairs; or
