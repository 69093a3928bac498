By the end of October the harbour had grown quiet, and my mother
began to count the boats that did not return. She kept a small lamp
in the kitchen window, although the road was empty and nobody came
that way after dark. The wind tore at the shutters all night. In the
morning we walked down to the water with bread in our pockets, and
the gulls followed us like hungry children. I remember the cold salt
on her hands, and how gently she folded the torn nets, as if they
were sleeping. The sea gives nothing back, the old men said, but she
listened to it anyway. Sometimes a bell rang under the fog. Sometimes
the light broke open over the black rocks and the whole town burned
with gold, and then she would laugh, and her voice was a warm room
where the winter could not find me.
