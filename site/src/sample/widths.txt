// Letters, and then their width in pixels,
// with the gap that follows each one.
space 3
i.!:'|¡ 2
jl,;‘’()[]` 3
Ift"-{}<>/\^ 4
abcdeghknopqrsuyz 5
àáâäçèéêëñóôöùúüß 5
EFJL“”= 5
ABCDGHKNOPQRSTUVXYZ 6
vx0123456789 6
?–…_+*&%#$~¿♪ 6
@ 7
MWmw—♥★ 8
