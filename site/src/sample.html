<p>It took me <b>three ruined loaves</b> to get this right. If you’re new to sourdough, my guide to
feeding a starter is <a href="https://example.com/feeding-a-starter">here</a>.</p>

<p><b style="font-size: 150%">What you’ll need</b></p>
<p>- 400 g dark rye flour<br>
- 150 g lively starter<br>
- 350 ml warm water<br>
- 2 teaspoons of sea salt</p>

<p><b style="font-size: 150%">How to make it</b></p>
<p><b>The night before</b></p>
<p>1. Stir everything into a sticky paste.<br>
2. Scrape it into a buttered tin.<br>
3. Cover it and go to bed.</p>

<p><b>In the morning</b></p>
<p>Bake it for an hour at 220°C, and then <b>leave it alone</b> for a whole day. My grandmother was
firm about this.</p>
<p><i>“Rye is like good news. It keeps.”</i></p>

<p><b style="font-size: 150%">What to bake next</b></p>
<p>For something lighter, try my honey spelt <a href="https://example.com/spelt">recipe</a>. Any
stale ends can go into this brown bread ice cream <a href="https://example.com/ice-cream">recipe</a>.</p>
