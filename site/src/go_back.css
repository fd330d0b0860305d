/* Its two labels get the same room. */
.go-back {
  width: 11em;
  padding-inline: 0;
}
