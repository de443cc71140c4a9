kind,index,wavelength,position_shift,band_shift,row_shift
band,0,500,0,,
position,0,,,0,0
position,1,,,0,0
position,2,,,0,0
position,3,,,0,0
position,4,,,0,0
position,5,,,0,0
position,6,,,0,0
position,7,,,0,0
position,8,,,0,0
position,9,,,0,0
position,10,,,0,0
position,11,,,0,0
position,12,,,0,0
position,13,,,0,0
position,14,,,0,0
position,15,,,0,0
