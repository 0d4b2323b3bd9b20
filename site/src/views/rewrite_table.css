small { display: block }
.advice { white-space: normal; overflow-wrap: anywhere }
