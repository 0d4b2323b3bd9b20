// The Lantern Road, chapter one.
// The breaks are still those of the Japanese.

@inn_01 Marta
Welcome to the <gold>Sleeping Heron</gold>, {hero}! You look
as if you've walked all the way from {town}.
A bed is {gold} crowns. Will you stay?
> Yes, please
> Not tonight

@elder_01 Elder Osk
Listen well, child. The old song says: <gold>When the last
lantern on the pass goes dark, the mountain will wake.
[box]
Carry the flame to the summit, and do not look back.</gold>
My grandmother sang it better.

@chest_01
[sound chest]{hero} found <green>{item}</green>!

@guard_02 Captain Brandt
Halt! Nobody crosses without a pass from Dr. Voss.
Would you like me to send a runner to her tower?
> Send him
> I'll go myself

@pip_04 Pip
I'm not scared. [wait 30] I'm just, um, guarding the back
of the party.[page]...Is it gone yet?

@smith_01 Hilde
This blade was forged from a fallen star by the seven
blind smiths of the drowned kingdom beneath the western
[box]
sea in the year of two winters.

@cat_01 Biscuit
Mrrp. ♪

@boss_09 The Hollow King
<red>Little spark, you have come so far, and you are so tired.
Put down the lantern. Nobody would blame you,
[box]
and nobody would ever know.</red>

@boss_10 The Hollow King
<red>NOOOOOOOOOOOOOOOOOOOOOOOOOOOOO!</red>

@end_01 Marta
So you did it, {hero}. Sit down before you fall down.
[box]
The soup's hot, the café is full, and for once in my life
I won't be charging you.
