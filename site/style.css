@import "stet/look";
@import "./styles/page.css";
@import "./styles/plan.css";
@import "./styles/elevations.css";
@import "./styles/questions.css";
@import "./styles/answer.css";
@import "./styles/small_and_paper.css";

@palette { color: #2f6b4a; gray: warm }

:root {
  --radius: 10px;
  --font-size: 15px;
  --font-heading: "Iowan Old Style", "Palatino Linotype", Palatino, Georgia, serif;

  --paper: light-dark(#f5f1e6, #181a16);
  --sheet: light-dark(#fffdf8, #22251f);
  --ink: light-dark(#2b2f27, #e9e7dc);
  --rule: light-dark(#e0d9c6, #393d33);
  --good: light-dark(#256b43, #86d1a0);
  --good-wash: light-dark(#e2f0dd, #203526);
  --bad: light-dark(#b03a1e, #f59c82);
  --bad-wash: light-dark(#fbe7dd, #3d2620);
  --doubt: light-dark(#855400, #f2c063);
  --doubt-wash: light-dark(#fdeec6, #3d3218);
  --built: light-dark(#9a9fa6, #6b7179);
  --idea: light-dark(#1f5fae, #8fbdf5);
  --idea-wash: light-dark(#e8f0fa, #212d3b);
}
