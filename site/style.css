@import "stet/look";
@import "./styles/frame.css";
@import "./styles/post.css";
@import "./styles/margin.css";
@import "./styles/strip.css";
@import "./styles/listener.css";

@palette { color: #0f6b66; gray: warm }

:root {
  --radius: 8px;
  --serif: Charter, "Bitstream Charter", "Iowan Old Style", Georgia, "Noto Serif", "Liberation Serif", serif;
  --desk: light-dark(#f3eee4, #171615);
  --paper: light-dark(#fffdf9, #22201e);

  /* Amber marks structure that's only for the eye, rose a link in trouble, and blue a picture. */
  --amber: light-dark(#8a5200, #f3bd63);
  --amber-tint: light-dark(#fdf0d2, #3b3020);
  --rose: light-dark(#ad2447, #ff9db4);
  --rose-tint: light-dark(#fde7ea, #40262c);
  --blue: light-dark(#1f549e, #9cc3ff);
  --blue-tint: light-dark(#e4eefc, #232f42);

  /* Whatever the listener hears is set in these, in both light and dark. */
  --night: #10292b;
  --night-text: #e9f2ef;
  --night-muted: #9db8b5;
  --night-cue: #7fe3cd;
}
