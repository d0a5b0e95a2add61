PICKUP SHEET
8 notes: 6 in 5 retakes, 2 set aside.
Read each passage whole. Faulty words are [[marked]].


Chapter One: The Crossing
=========================

Retake 1 (manuscript line 5)

    Dr. [[Siobhan]] Reyes stood at the rail with her collar up.

  * [note 3] 0:09 "Siobhan": say shiv-AWN

Retake 2 (manuscript line 6)

    “Is that the lighthouse?” [[she asked]].

  * [note 4] 0:14 "she asked": read "she said"

Retake 3 (manuscript line 6)

    The deckhand shook [[his head. He coiled]] a rope and looked at [[the]]
    water.

  * [note 5] 0:21 "his head. He coiled": door slams in the background
  * [note 6] 0:24 "looked at [[the]] water": word dropped

Retake 4 (manuscript line 9)

    “Then [[where is it]]?” Mr. Okafor demanded.

  * [note 7] 0:29 "where is it": should sound angrier


Chapter Two: The Keeper
=======================

Retake 5 (manuscript line 13)

    On the table lay a note signed [[J. R. Hale]].

  * [note 2] 0:31 "J. R. Hale": read as "Hall"


SET ASIDE: for a person to resolve
==================================

  * [note 8] 2 | 0:04 | door was open | mouth click
    These words fit 2 places. Quote more, to choose one:
    - Chapter Two: The Keeper, line 13: Two: The Keeper / The [[door was
      open]]. The lamp was dark,
    - Chapter Two: The Keeper, line 14: said only that the [[door was
      open]].

  * [note 9] 2 | 0:12 | the ferry | plosive
    These words aren't in that chapter, but they are here:
    - Chapter One: The Crossing, line 5: Chapter One: The Crossing / [[The
      ferry]] left at 6 p.m.
