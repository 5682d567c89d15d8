[child: Maya]
[book: The Red Boat]
[date: 8 January 2027]
[names: Siobhan, Ben]
Siobhan[Sob-, T] and Ben went down to the beach[bench, SC].
They had a[+little] red boat and a big[dig] bag of food.
“Can we go out to sea?” asked[ask] Ben.
“Not yet,” said Siobhan[Susan]. “The wind is too strong[str-, strong].”
So they sat on the[R] sand and had a cold drink.
A dog[bog, SC] ran up and jumped[jump] into the boat.
It took the bag and ran off down the[-] road.
“Come back with our meal[mell, P, meal]!” said Ben.
The dog did not come back, but the sun came out,
and the wind went away. It was time to go.[STOP]
They pushed the boat into the waves.
