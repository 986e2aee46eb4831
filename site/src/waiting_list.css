/* The look would cut a long line short, and hide a change from whoever is confirming it. */
li > div, li small { white-space: normal; overflow-wrap: anywhere }
li > input { align-self: center }
