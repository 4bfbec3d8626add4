# Plain versions

This folder has slow, plain versions of `recover` and of the two parsers. Only the tests use them.
They keep a byte for every pixel and run on one core, where the program packs its rows and shares
them among the cores. The tests expect the same answers from both, down to how ties are broken.

They aren't a record of an older program. When a rule changes, change it here too, from the rule's
own words. Don't merge them with the code that they check, however alike they look, or one slip would
change both.
