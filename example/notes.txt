// chapter | time | words | comment
2 | 0:31 | J. R. Hale | read as "Hall"
1 | 0:09 | Siobhan | say shiv-AWN
1 | 0:14 | she asked | read "she said"
1 | 0:21 | his head. He coiled | door slams in the background
1 | 0:24 | looked at [[the]] water | word dropped
1 | 0:29 | where is it | should sound angrier
2 | 0:04 | door was open | mouth click
2 | 0:12 | the ferry | plosive
