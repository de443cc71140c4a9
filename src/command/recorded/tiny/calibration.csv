kind,index,wavelength,position_shift,band_shift,row_shift
band,0,500,0,,
band,1,600,0,,
position,0,,,0,0
position,1,,,0,0
position,2,,,0,0
position,3,,,0,0
