/* Only a phone shows it. */
.switcher { display: none; }
