// The links that the scripts share, which are the same as those in site/src/playing.tests.

// Stone 4, sawn at -20, 3 and 25.
export const loafLink = "/?stone=4&cuts=961.0.280.-20_961.0.280.3_961.0.280.25_268117746";

// The same stone, sawn at -10, 12 and 25.
export const otherLink = "/?stone=4&cuts=961.0.280.-10_961.0.280.12_961.0.280.25_3010697200";
