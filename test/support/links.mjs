// The roots, and a pegged bottle on the third beat of each bar.
export const bottles = "#yard-7-r00r11r16r24B04B12B20B28z";
