kind,index,wavelength,position_shift,band_shift,row_shift
band,0,400,1,,
band,1,500,0,,
band,2,600,-1,,
position,0,,,1,-1
position,1,,,1,-1
position,2,,,1,-1
position,3,,,0,-1
position,4,,,0,-1
position,5,,,0,-1
position,6,,,0,-1
position,7,,,0,0
position,8,,,0,0
position,9,,,0,0
position,10,,,0,0
position,11,,,0,0
position,12,,,0,0
position,13,,,0,1
position,14,,,0,1
position,15,,,0,1
position,16,,,0,1
position,17,,,0,1
position,18,,,0,1
position,19,,,0,1
