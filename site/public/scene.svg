<svg xmlns="http://www.w3.org/2000/svg" viewBox="0 0 240 135" shape-rendering="crispEdges">
  <!-- The sky, the stars and the moon -->
  <path fill="#0d1033" d="M0 0h240V135H0z"/>
  <path fill="#151746" d="M0 18h240V135H0z"/>
  <path fill="#221e58" d="M0 32h240V135H0z"/>
  <path fill="#372868" d="M0 44h240V135H0z"/>
  <path fill="#563473" d="M0 54h240V135H0z"/>
  <path fill="#7e4478" d="M0 62h240V135H0z"/>
  <path fill="#b05c78" d="M0 69h240V135H0z"/>
  <path fill="#cdd4ff" d="M60 19h1v1h-1zM26 25h1v1h-1zM122 9h1v1h-1zM23 4h1v1h-1zM5 25h1v1h-1zM140 18h1v1h-1zM204 3h1v1h-1zM56 33h1v1h-1zM137 23h1v1h-1zM70 11h1v1h-1zM211 6h1v1h-1zM67 13h1v1h-1zM237 1h1v1h-1zM212 41h1v1h-1zM206 16h1v1h-1zM204 17h1v1h-1zM49 10h1v1h-1zM79 18h1v1h-1zM160 23h1v1h-1zM22 38h1v1h-1zM86 42h1v1h-1zM99 32h1v1h-1zM63 11h1v1h-1zM63 30h1v1h-1zM71 5h1v1h-1zM239 35h1v1h-1zM215 19h1v1h-1zM1 18h1v1h-1zM146 19h1v1h-1zM217 32h1v1h-1zM49 26h1v1h-1zM108 38h1v1h-1zM73 27h1v1h-1zM115 10h1v1h-1zM59 19h1v1h-1zM66 2h1v1h-1zM20 2h1v1h-1zM118 40h1v1h-1zM71 33h1v1h-1zM136 41h1v1h-1zM120 21h1v1h-1zM37 43h1v1h-1zM50 4h1v1h-1zM105 12h1v1h-1z"/>
  <path fill="#fff3c4" d="M41 15h6v1h-6zM39 16h10v1h-10zM38 17h12v1h-12zM37 18h14v1h-14zM36 19h16v1h-16zM36 20h16v1h-16zM35 21h18v1h-18zM35 22h18v1h-18zM35 23h18v1h-18zM35 24h18v1h-18zM35 25h18v1h-18zM35 26h18v1h-18zM36 27h16v1h-16zM36 28h16v1h-16zM37 29h14v1h-14zM38 30h12v1h-12zM39 31h10v1h-10zM41 32h6v1h-6z"/>
  <path fill="#e6d59b" d="M40 20h3v2h-3zM46 26h4v3h-4zM41 28h2v1h-2z"/>
  <!-- The mountains, from far to near -->
  <path fill="#3b2f6e" d="M0 135H0V67H2V65H4V64H6V62H10V59H14V57H18V56H20V54H22V53H24V52H26V53H28V54H30V55H32V58H34V59H36V60H38V62H40V63H42V65H44V66H46V67H48V69H50V70H52V69H54V68H58V67H60V66H62V65H64V64H68V62H72V61H74V59H80V58H82V57H84V56H86V58H88V57H90V60H92V61H96V63H98V65H100V66H102V68H106V70H108V71H110V72H112V71H116V72H118V71H120V72H122V70H130V69H134V68H136V69H138V67H140V68H142V67H144V68H146V66H148V67H152V66H156V65H158V66H162V65H164V66H166V65H168V64H170V65H174V64H176V63H180V64H182V63H184V62H186V63H188V62H192V61H198V60H202V59H204V57H208V56H212V55H214V54H216V53H218V52H220V51H222V49H224V51H228V54H232V57H234V58H238V60H240V135z"/>
  <path fill="#252056" d="M0 135H0V84H2V83H4V84H6V83H10V84H12V83H14V84H16V82H24V83H28V82H30V81H36V82H38V80H40V81H42V80H48V81H50V79H52V81H54V80H58V79H66V78H68V77H70V78H72V77H74V78H76V77H78V76H80V74H82V75H84V74H86V73H88V72H92V71H94V72H96V70H98V71H100V69H104V68H106V67H110V68H112V65H114V64H116V62H118V61H120V59H122V58H124V56H126V53H128V52H130V51H132V49H134V47H136V46H138V43H142V41H144V38H146V37H148V36H150V33H152V32H154V30H156V28H158V26H160V24H162V21H164V22H166V21H168V23H170V26H172V28H174V30H176V32H178V35H180V38H182V41H184V42H186V44H188V47H190V50H192V52H194V53H196V55H198V57H200V59H202V60H204V62H208V65H210V67H212V68H214V70H220V71H222V73H224V71H226V74H228V72H230V74H232V73H234V75H236V76H240V135z"/>
  <path fill="#171740" d="M0 135H0V76H4V77H12V78H24V80H28V79H32V82H36V80H40V82H48V85H52V83H56V84H60V87H64V88H80V90H84V91H88V92H92V93H104V94H108V93H112V94H120V93H128V92H132V93H136V92H140V93H148V94H152V93H156V92H176V91H180V89H184V90H188V88H200V87H204V86H208V85H212V84H216V85H220V82H224V83H228V82H232V81H236V82H240V135z"/>
  <!-- The lanterns on the pass -->
  <path fill="#ffab5c" opacity=".25" d="M118 79h1v-1h4v1h1v4h-1v1h-4v-1h-1zM136 73h1v-1h4v1h1v4h-1v1h-4v-1h-1zM152 66h1v-1h4v1h1v4h-1v1h-4v-1h-1zM168 59h1v-1h4v1h1v4h-1v1h-4v-1h-1zM156 51h1v-1h4v1h1v4h-1v1h-4v-1h-1zM146 45h1v-1h4v1h1v4h-1v1h-4v-1h-1zM158 38h1v-1h4v1h1v4h-1v1h-4v-1h-1zM168 32h1v-1h4v1h1v4h-1v1h-4v-1h-1zM162 18h1v-1h4v1h1v4h-1v1h-4v-1h-1z"/>
  <path fill="#ffd95e" d="M120 80h2v2h-2zM138 74h2v2h-2zM154 67h2v2h-2zM170 60h2v2h-2zM158 52h2v2h-2zM148 46h2v2h-2zM160 39h2v2h-2zM170 33h2v2h-2zM164 19h2v2h-2z"/>
  <!-- The pines -->
  <path fill="#0b0d29" d="M7 60h1v2h-1zM6 62h3v2h-3zM6 64h3v2h-3zM5 66h5v2h-5zM5 68h5v2h-5zM4 70h7v2h-7zM4 72h7v2h-7zM3 74h9v2h-9zM3 76h9v2h-9zM2 78h11v2h-11zM2 80h11v2h-11zM1 82h13v2h-13zM1 84h13v2h-13zM0 86h15v2h-15zM0 88h15v2h-15zM-1 90h17v2h-17zM-1 92h17v2h-17zM-2 94h19v2h-19zM-2 96h19v2h-19zM-3 98h21v2h-21zM-3 100h21v2h-21zM-4 102h23v2h-23zM-4 104h23v2h-23zM-5 106h25v2h-25zM-5 108h25v2h-25zM-6 110h27v2h-27zM24 76h1v2h-1zM23 78h3v2h-3zM23 80h3v2h-3zM22 82h5v2h-5zM22 84h5v2h-5zM21 86h7v2h-7zM21 88h7v2h-7zM20 90h9v2h-9zM20 92h9v2h-9zM19 94h11v2h-11zM19 96h11v2h-11zM18 98h13v2h-13zM18 100h13v2h-13zM17 102h15v2h-15zM17 104h15v2h-15zM16 106h17v2h-17zM16 108h17v2h-17zM15 110h19v2h-19zM15 112h19v2h-19zM218 78h1v2h-1zM217 80h3v2h-3zM217 82h3v2h-3zM216 84h5v2h-5zM216 86h5v2h-5zM215 88h7v2h-7zM215 90h7v2h-7zM214 92h9v2h-9zM214 94h9v2h-9zM213 96h11v2h-11zM213 98h11v2h-11zM212 100h13v2h-13zM212 102h13v2h-13zM211 104h15v2h-15zM211 106h15v2h-15zM210 108h17v2h-17zM210 110h17v2h-17zM209 112h19v2h-19zM233 62h1v2h-1zM232 64h3v2h-3zM232 66h3v2h-3zM231 68h5v2h-5zM231 70h5v2h-5zM230 72h7v2h-7zM230 74h7v2h-7zM229 76h9v2h-9zM229 78h9v2h-9zM228 80h11v2h-11zM228 82h11v2h-11zM227 84h13v2h-13zM227 86h13v2h-13zM226 88h15v2h-15zM226 90h15v2h-15zM225 92h17v2h-17zM225 94h17v2h-17zM224 96h19v2h-19zM224 98h19v2h-19zM223 100h21v2h-21zM223 102h21v2h-21zM222 104h23v2h-23zM222 106h23v2h-23zM221 108h25v2h-25zM221 110h25v2h-25zM0 110h240v25H0z"/>
</svg>
