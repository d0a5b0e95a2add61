The Lamp at Kestrel Point

Chapter One: The Crossing

The ferry left at 6 p.m. and was late by seven. Dr. Siobhan Reyes stood
at the rail with her collar up. “Is that the lighthouse?” she asked. The
deckhand shook his head. He coiled a rope and looked at the water.

“Then where is it?” Mr. Okafor demanded. Nobody answered him.

Chapter Two: The Keeper

The door was open. The lamp was dark, and the stairs were wet. On the
table lay a note signed J. R. Hale. It said only that the door was open.
