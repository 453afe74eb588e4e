<svg xmlns='http://www.w3.org/2000/svg' width='947' height='655' viewBox='0 0 947 655' font-family='Helvetica, Arial, sans-serif' font-size='13' fill='#1c2530'>
<title>Methods by average rank</title>
<rect width='947' height='655' fill='#ffffff'/>
<g transform='translate(32 32)'>
<g transform='translate(0 0)'>
<g transform='translate(0 0)'>
<text y='22' font-size='22' font-weight='bold'>Methods by average rank</text>
</g>
<g transform='translate(0 30)'>
<text y='13' fill='#5b6673'>3 methods, ranked on the same 12 queries. A bar joins methods that weren&#39;t shown to differ, which doesn&#39;t prove that they&#39;re equal.</text>
</g>
</g>
<g transform='translate(0 73)'>
<g transform='translate(0 0)'>
<g transform='translate(70 0)'>
<g font-size='13' text-anchor='middle'>
<text x='360' y='10' fill='#5b6673'>Average rank (further left is better)</text>
<line x1='0' y1='46' x2='720' y2='46' stroke='#1c2530' stroke-width='1.5'/>
<line x1='0' y1='37' x2='0' y2='46' stroke='#1c2530'/>
<text class='tick' x='0' y='32'>1</text>
<line x1='36' y1='41' x2='36' y2='46' stroke='#1c2530'/>
<line x1='72' y1='41' x2='72' y2='46' stroke='#1c2530'/>
<line x1='108' y1='41' x2='108' y2='46' stroke='#1c2530'/>
<line x1='144' y1='41' x2='144' y2='46' stroke='#1c2530'/>
<line x1='180' y1='41' x2='180' y2='46' stroke='#1c2530'/>
<text class='tick' x='180' y='32'>1.5</text>
<line x1='216' y1='41' x2='216' y2='46' stroke='#1c2530'/>
<line x1='252' y1='41' x2='252' y2='46' stroke='#1c2530'/>
<line x1='288' y1='41' x2='288' y2='46' stroke='#1c2530'/>
<line x1='324' y1='41' x2='324' y2='46' stroke='#1c2530'/>
<line x1='360' y1='37' x2='360' y2='46' stroke='#1c2530'/>
<text class='tick' x='360' y='32'>2</text>
<line x1='396' y1='41' x2='396' y2='46' stroke='#1c2530'/>
<line x1='432' y1='41' x2='432' y2='46' stroke='#1c2530'/>
<line x1='468' y1='41' x2='468' y2='46' stroke='#1c2530'/>
<line x1='504' y1='41' x2='504' y2='46' stroke='#1c2530'/>
<line x1='540' y1='41' x2='540' y2='46' stroke='#1c2530'/>
<text class='tick' x='540' y='32'>2.5</text>
<line x1='576' y1='41' x2='576' y2='46' stroke='#1c2530'/>
<line x1='612' y1='41' x2='612' y2='46' stroke='#1c2530'/>
<line x1='648' y1='41' x2='648' y2='46' stroke='#1c2530'/>
<line x1='684' y1='41' x2='684' y2='46' stroke='#1c2530'/>
<line x1='720' y1='37' x2='720' y2='46' stroke='#1c2530'/>
<text class='tick' x='720' y='32'>3</text>
</g>
<g class='method'>
<polyline points='90,46 90,76 90,117 -52,117' fill='none' stroke='#5b6673'/>
<circle cx='90' cy='46' r='3.5'/>
<text x='-60' y='122' text-anchor='end' font-size='15' font-weight='bold'>a</text>
<text x='-50' y='113' text-anchor='start' font-size='12' fill='#5b6673'>1.25</text>
</g>
<g class='method'>
<polyline points='450,46 450,76 450,143 -52,143' fill='none' stroke='#5b6673'/>
<circle cx='450' cy='46' r='3.5'/>
<text x='-60' y='148' text-anchor='end' font-size='15' font-weight='bold'>b</text>
<text x='-50' y='139' text-anchor='start' font-size='12' fill='#5b6673'>2.25</text>
</g>
<g class='method'>
<polyline points='540,46 540,76 540,117 772,117' fill='none' stroke='#5b6673'/>
<circle cx='540' cy='46' r='3.5'/>
<text x='780' y='122' text-anchor='start' font-size='15' font-weight='bold'>wild</text>
<text x='770' y='113' text-anchor='end' font-size='12' fill='#5b6673'>2.50</text>
</g>
<rect class='bar' x='444' y='87' width='102' height='8' rx='4' fill='#6741d9'/><circle cx='450' cy='91' r='2' fill='#ffffff'/><circle cx='540' cy='91' r='2' fill='#ffffff'/>
</g>
</g>
</g>
<g transform='translate(0 255)'>
<g transform='translate(0 0)'>
<text y='15' font-size='15' font-weight='bold'>Ties that the bars can&#39;t show</text>
</g>
<g transform='translate(0 23)'>
<text class='hidden-tie' x='0' y='13'>a ≈ wild</text>
</g>
</g>
<g transform='translate(0 321)'>
<g transform='translate(0 0)'>
<text y='15' font-size='15' font-weight='bold'>Wins, ties and losses</text>
</g>
<g transform='translate(0 23)'>
<text y='13' fill='#5b6673'>Queries that the row&#39;s method won–tied–lost against the column&#39;s. It tested as better (▲ blue), as worse (▼ orange), or wasn&#39;t</text>
<text y='32' fill='#5b6673'>shown to differ (gray).</text>
</g>
<g transform='translate(0 69)'>
<g font-size='13'>
<text x='82' y='17' text-anchor='end' fill='#5b6673'>Mean</text>
<text transform='translate(136 17) rotate(0)' text-anchor='middle' font-weight='bold'>a</text>
<text transform='translate(220 17) rotate(0)' text-anchor='middle' font-weight='bold'>b</text>
<text transform='translate(304 17) rotate(0)' text-anchor='middle' font-weight='bold'>wild</text>
<g class='row' transform='translate(0 25)' text-anchor='middle'>
<text x='29' y='23' text-anchor='end' font-weight='bold'>a</text>
<text x='82' y='23' text-anchor='end' fill='#5b6673'>0.5100</text>
<g class='better'>
<rect x='179' y='1' width='82' height='36' rx='3' fill='#c5e0f7'/>
<text x='220' y='17'>12–0–0</text>
<text x='220' y='31' font-size='11' fill='#414b57'>▲ p = 0.002</text>
</g>
<g class='not_shown_to_differ'>
<rect x='263' y='1' width='82' height='36' rx='3' fill='#f1f0f5'/>
<text x='304' y='17'>9–0–3</text>
<text x='304' y='31' font-size='11' fill='#414b57'>p = 1.000</text>
</g>
</g>
<g class='row' transform='translate(0 63)' text-anchor='middle'>
<text x='29' y='23' text-anchor='end' font-weight='bold'>b</text>
<text x='82' y='23' text-anchor='end' fill='#5b6673'>0.5000</text>
<g class='worse'>
<rect x='95' y='1' width='82' height='36' rx='3' fill='#fcdcc0'/>
<text x='136' y='17'>0–0–12</text>
<text x='136' y='31' font-size='11' fill='#414b57'>▼ p = 0.002</text>
</g>
<g class='not_shown_to_differ'>
<rect x='263' y='1' width='82' height='36' rx='3' fill='#f1f0f5'/>
<text x='304' y='17'>9–0–3</text>
<text x='304' y='31' font-size='11' fill='#414b57'>p = 1.000</text>
</g>
</g>
<g class='row' transform='translate(0 101)' text-anchor='middle'>
<text x='29' y='23' text-anchor='end' font-weight='bold'>wild</text>
<text x='82' y='23' text-anchor='end' fill='#5b6673'>0.5000</text>
<g class='not_shown_to_differ'>
<rect x='95' y='1' width='82' height='36' rx='3' fill='#f1f0f5'/>
<text x='136' y='17'>3–0–9</text>
<text x='136' y='31' font-size='11' fill='#414b57'>p = 1.000</text>
</g>
<g class='not_shown_to_differ'>
<rect x='179' y='1' width='82' height='36' rx='3' fill='#f1f0f5'/>
<text x='220' y='17'>3–0–9</text>
<text x='220' y='31' font-size='11' fill='#414b57'>p = 1.000</text>
</g>
</g>
</g>
</g>
</g>
<g transform='translate(0 553)'>
<text y='13' fill='#5b6673'>Two-sided paired permutation tests on the scores, with up to 100,000 shuffles and seed 1. P-values have Holm&#39;s correction for 3 pairs,</text>
<text y='32' fill='#5b6673'>and a pair differs if p ≤ 0.05.</text>
</g>
</g>
</svg>
