<svg xmlns='http://www.w3.org/2000/svg' width='923' height='595' viewBox='0 0 923 595' font-family='Helvetica, Arial, sans-serif' font-size='13' fill='#1c2530'>
<title>Methods by average rank</title>
<rect width='923' height='595' fill='#ffffff'/>
<g transform='translate(32 32)'>
<g transform='translate(0 0)'>
<g transform='translate(0 0)'>
<text y='22' font-size='22' font-weight='bold'>Methods by average rank</text>
</g>
<g transform='translate(0 30)'>
<text y='13' fill='#5b6673'>The top 2 of 4 methods, ranked on the same 35 queries. A bar joins methods that weren&#39;t shown to differ, which doesn&#39;t prove</text>
<text y='32' fill='#5b6673'>that they&#39;re equal.</text>
</g>
</g>
<g transform='translate(0 92)'>
<g transform='translate(0 0)'>
<g transform='translate(69 0)'>
<g font-size='13' text-anchor='middle'>
<text x='360' y='10' fill='#5b6673'>Average rank (further left is better)</text>
<line x1='0' y1='46' x2='720' y2='46' stroke='#1c2530' stroke-width='1.5'/>
<line x1='0' y1='37' x2='0' y2='46' stroke='#1c2530'/>
<text class='tick' x='0' y='32'>1</text>
<line x1='72' y1='41' x2='72' y2='46' stroke='#1c2530'/>
<line x1='144' y1='41' x2='144' y2='46' stroke='#1c2530'/>
<line x1='216' y1='41' x2='216' y2='46' stroke='#1c2530'/>
<line x1='288' y1='41' x2='288' y2='46' stroke='#1c2530'/>
<line x1='360' y1='41' x2='360' y2='46' stroke='#1c2530'/>
<text class='tick' x='360' y='32'>1.5</text>
<line x1='432' y1='41' x2='432' y2='46' stroke='#1c2530'/>
<line x1='504' y1='41' x2='504' y2='46' stroke='#1c2530'/>
<line x1='576' y1='41' x2='576' y2='46' stroke='#1c2530'/>
<line x1='648' y1='41' x2='648' y2='46' stroke='#1c2530'/>
<line x1='720' y1='37' x2='720' y2='46' stroke='#1c2530'/>
<text class='tick' x='720' y='32'>2</text>
</g>
<g class='method'>
<polyline points='0,46 0,76 0,102 -52,102' fill='none' stroke='#5b6673'/>
<circle cx='0' cy='46' r='3.5'/>
<text x='-60' y='107' text-anchor='end' font-size='15' font-weight='bold'>a</text>
<text x='-50' y='98' text-anchor='start' font-size='12' fill='#5b6673'>1.00</text>
</g>
<g class='method'>
<polyline points='720,46 720,76 720,102 772,102' fill='none' stroke='#5b6673'/>
<circle cx='720' cy='46' r='3.5'/>
<text x='780' y='107' text-anchor='start' font-size='15' font-weight='bold'>b</text>
<text x='770' y='98' text-anchor='end' font-size='12' fill='#5b6673'>2.00</text>
</g>
</g>
</g>
</g>
<g transform='translate(0 233)'>
<g transform='translate(0 0)'>
<text y='15' font-size='15' font-weight='bold'>Wins, ties and losses</text>
</g>
<g transform='translate(0 23)'>
<text y='13' fill='#5b6673'>Queries that the row&#39;s method won–tied–lost against the column&#39;s. It tested as better (▲ blue), as worse (▼ orange), or wasn&#39;t</text>
<text y='32' fill='#5b6673'>shown to differ (gray).</text>
</g>
<g transform='translate(0 69)'>
<g font-size='13'>
<text x='61' y='17' text-anchor='end' fill='#5b6673'>Mean</text>
<text transform='translate(115 17) rotate(0)' text-anchor='middle' font-weight='bold'>a</text>
<text transform='translate(199 17) rotate(0)' text-anchor='middle' font-weight='bold'>b</text>
<g class='row' transform='translate(0 25)' text-anchor='middle'>
<text x='8' y='23' text-anchor='end' font-weight='bold'>a</text>
<text x='61' y='23' text-anchor='end' fill='#5b6673'>3.0000</text>
<g class='better'>
<rect x='158' y='1' width='82' height='36' rx='3' fill='#c5e0f7'/>
<text x='199' y='17'>35–0–0</text>
<text x='199' y='31' font-size='11' fill='#414b57'>▲ p &lt; 0.001</text>
</g>
</g>
<g class='row' transform='translate(0 63)' text-anchor='middle'>
<text x='8' y='23' text-anchor='end' font-weight='bold'>b</text>
<text x='61' y='23' text-anchor='end' fill='#5b6673'>2.0000</text>
<g class='worse'>
<rect x='74' y='1' width='82' height='36' rx='3' fill='#fcdcc0'/>
<text x='115' y='17'>0–0–35</text>
<text x='115' y='31' font-size='11' fill='#414b57'>▼ p &lt; 0.001</text>
</g>
</g>
</g>
</g>
</g>
<g transform='translate(0 427)'>
<text y='13' fill='#5b6673'>Two-sided paired permutation tests on the scores, with up to 100,000 shuffles and seed 1. P-values have Holm&#39;s correction for 6</text>
<text y='32' fill='#5b6673'>pairs, and a pair differs if p ≤ 0.05.</text>
</g>
<g transform='translate(0 489)'>
<g transform='translate(0 0)'>
<text y='15' font-size='15' font-weight='bold'>Tested as better on scores, though not ahead on average rank, outside the top 2</text>
</g>
<g transform='translate(0 23)'>
<text class='reversal' x='0' y='13'>big &gt; often</text>
</g>
</g>
</g>
</svg>
