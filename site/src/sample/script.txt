// The Lantern Road, chapter one.
// The breaks are still the Japanese ones.

@inn_01 Marta
Welcome to the <gold>Sleeping Heron</gold>,
{hero}! Did you walk all the way from {town}?
[box]
A bed is {price} crowns. Will you stay?
> Yes, please
> Not tonight

@elder_01 Elder Osk
Listen well, child. The old song says:
<gold>When the last lantern on the pass goes
dark, the mountain will wake. Carry the
[box]
flame to the summit, and do not look
back.</gold> My grandmother sang it better.

@guard_02 Captain Brandt
Halt! Nobody crosses without a pass from
Dr. Voss. Would you like me to send a runner
to her tower?
> Send him
> I'll go myself

@chest_01
[sound chest]You found <green>{item}</green>!

@pip_04 Pip
I'm not scared. [wait 30] I'm just, um,
guarding the back of the party.
[page]
...Is it gone yet?

@smith_01 Hilde
This blade was forged from a fallen star by
the seven blind smiths of the drowned
kingdom beneath the western sea in the year
[box]
of two winters.

@cat_01 Biscuit
Mrrp. ♪

@boss_09 The Hollow King
<purple>Little spark, you have come so far,
and you are so tired. Put down the lantern.
Nobody would blame you, and nobody would
[box]
ever know.</purple>

@boss_10 The Hollow King
<purple>NOOOOOOOOOOOOOOOOOOOOOOOOOOOOO!</purple>

@end_01 Marta
So you did it, {hero}. Sit down before you
fall down. The soup's hot, the café is full,
[box]
and for once in my life I won't be charging
you.
